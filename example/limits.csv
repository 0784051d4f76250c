bidder,limit
Cy,350
