package main

import (
	"fmt"
	"os"
)

func Example() {
	if err := run([]string{"8"}, os.Stdout); err != nil {
		fmt.Println(err)
	}
	// Output:
	// Posts: 8 placed, 0 unplaced
	//   Town Hospital  +0, with room for 10
	//   River Clinic   +5, with room for 6
	//   Hill Post      +3, with room for 4
	// Workers per 100,000 people, against a target of 445
	//   Market Town    463 -> 463
	//   Riverside      185 -> 288
	//   Millbrook      106 -> 252
	//   High Pasture    63 -> 254
	//   Mean of these  354 -> 398
	// No clinic within 60 minutes
	//   Far Ridge      350 people
}

func Example_badArguments() {
	fmt.Println(run(nil, os.Stdout))
	fmt.Println(run([]string{"-1"}, os.Stdout))
	// Output:
	// usage: demo POSTS
	// "-1" isn't a number of posts
}
