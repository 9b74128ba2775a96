animal,time,from,to
bella,2026-01-05T06:00,,hill-farm
daisy,2026-01-06T06:00,,hill-farm
clover,2026-01-07T06:00,,brook-farm
fern,2026-01-08T06:00,,moor-farm
hazel,2026-01-09T06:00,,vale-farm
ivy,2026-01-10T06:00,,brook-farm
bella,2026-03-02T09:00,hill-farm,town-market
clover,2026-03-02T10:00,brook-farm,town-market
bella,2026-03-02T15:00,town-market,vale-farm
clover,2026-03-02T16:00,town-market,moor-farm
daisy,2026-03-20T11:00,hill-farm,moor-farm
ivy,2026-04-10T08:00,moor-farm,vale-farm
hazel,2026-04-30T12:00,vale-farm,
