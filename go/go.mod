module shardmove

go 1.22
