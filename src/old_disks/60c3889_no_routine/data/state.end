
3435492597 36741 34 3 11679
