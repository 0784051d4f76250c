lot,bidder,maximum,placed
1,Ann,300,2027-01-05T09:00:00Z
1,Bob,180,2027-01-05T09:30:00Z
2,Ann,150,2027-01-05T09:00:00Z
2,Cy,154,2027-01-05T10:00:00Z
3,Cy,250,2027-01-05T10:00:00Z
3,Bob,250,2027-01-05T09:30:00Z
4,Bob,80,2027-01-05T09:30:00Z
4,Bob,120,2027-01-05T11:00:00Z
5,Ann,600,2027-01-05T09:00:00Z
5,Cy,250,2027-01-05T10:00:00Z
6,Cy,350,2027-01-05T10:00:00Z
