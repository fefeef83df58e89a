
577816038 12308 25 2 5479
