
3315456472 8622 11 2 5646
