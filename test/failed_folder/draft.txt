# T
## Article 1
Members serve two years.
