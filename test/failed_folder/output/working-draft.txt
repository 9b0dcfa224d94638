WORKING DRAFT, with the amendments adopted so far

# T

## Article 1
Members serve tree years.
