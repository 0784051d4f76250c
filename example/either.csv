bidder,group,lot
Bob,clocks,3
Bob,clocks,4
