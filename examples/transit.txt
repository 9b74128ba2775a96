town-market
