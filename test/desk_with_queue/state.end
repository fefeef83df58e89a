
2112528957 16926 40 2 5479
