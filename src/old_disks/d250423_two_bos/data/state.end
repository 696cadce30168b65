
1799560749 13524 13 4 9419
