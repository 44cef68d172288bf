service,ms
payment,520
payment,1100
bank,450
bank,900
