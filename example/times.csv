service,ms
stock,48
stock,61
stock,130
shipping,190
shipping,224.5
shipping,310
payment,520
payment,760
payment,1040
warehouse,31
warehouse,44
warehouse,85
carrier,170
carrier,201
carrier,280
fraud,42
fraud,66
fraud,120
bank,450
bank,690
bank,900
