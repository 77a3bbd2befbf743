
3943908938 3508 11 2 1756
