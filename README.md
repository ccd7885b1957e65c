# likeness
Compares records that mix numbers, categories, ordered grades, cyclic values and sets on one Gower
scale, with honest handling of missing fields.
