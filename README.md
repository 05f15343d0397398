# oddbatch
A Stet package that compares a batch of records with earlier batches, and says what's unusual about it.
