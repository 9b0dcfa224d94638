## A1: Longer terms
amends: Article 1
substitute: Members serve tree years.
