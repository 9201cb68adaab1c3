package main

func Example() {
	main()
	// Output:
	// Three machines hold four shards, with two copies of each.
	//   machine 1 holds 90 of 200 bytes
	//   machine 2 holds 90 of 200 bytes
	//   machine 3 holds 60 of 200 bytes
	// Machine 4 is added.
	//   step 1: copy shard 1 from machine 1 to 4
	//   step 2: copy shard 2 from machine 2 to 4
	// Machine 1 fails.
	//   step 1 is canceled after 10 bytes
	//   step 3: drop shard 1 on machine 4
	//   step 4: copy shard 1 from machine 2 to 4
	//   step 5: promote shard 2 on machine 4
	//   step 6: copy shard 3 from machine 3 to 4
	//   step 7: promote shard 1 on machine 4
	//   step 8: promote shard 3 on machine 4
	//   machine 2 holds 90 of 200 bytes
	//   machine 3 holds 60 of 200 bytes
	//   machine 4 holds 90 of 200 bytes
	// Machine 2 is retired.
	//   step 9: copy shard 1 from machine 2 to 3
	//   step 10: copy shard 2 from machine 4 to 3
	//   step 11: promote shard 1 on machine 3
	//   step 12: promote shard 2 on machine 3
	//   step 13: drop shard 1 on machine 2
	//   step 14: drop shard 2 on machine 2
	//   step 15: copy shard 4 from machine 2 to 4
	//   step 16: promote shard 4 on machine 4
	//   step 17: drop shard 4 on machine 2
	//   machine 2 holds 0 of 200 bytes
	//   machine 3 holds 120 of 200 bytes
	//   machine 4 holds 120 of 200 bytes
}
