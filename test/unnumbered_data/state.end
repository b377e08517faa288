
178847154 12584 29 2 4785
