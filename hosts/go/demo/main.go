// Demo places new posts in a made-up valley, and prints who is better off.
package main

import (
	"fmt"
	"io"
	"os"
	"slices"
	"strconv"

	"reach"
)

var (
	settlementNames = []string{"Market Town", "Riverside", "Millbrook", "High Pasture", "Far Ridge"}
	clinicNames     = []string{"Town Hospital", "River Clinic", "Hill Post"}

	valley = reach.Region{
		Populations: []uint32{12_000, 3_000, 2_200, 900, 350},
		Clinics:     []reach.Clinic{{Staff: 58, Room: 10}, {Staff: 5, Room: 6}, {Staff: 1, Room: 4}},
		Trips: []reach.Trip{
			{Settlement: 0, Clinic: 0, Minutes: 10},
			{Settlement: 1, Clinic: 0, Minutes: 50},
			{Settlement: 1, Clinic: 1, Minutes: 10},
			{Settlement: 2, Clinic: 1, Minutes: 25},
			{Settlement: 2, Clinic: 2, Minutes: 45},
			{Settlement: 3, Clinic: 2, Minutes: 20},
			{Settlement: 4, Clinic: 2, Minutes: 140},
		},
		MaxMinutes: 60,
		Target:     445,
	}
)

func main() {
	if err := run(os.Args[1:], os.Stdout); err != nil {
		fmt.Fprintln(os.Stderr, err)
		os.Exit(1)
	}
}

func run(args []string, out io.Writer) error {
	if len(args) != 1 {
		return fmt.Errorf("usage: demo POSTS")
	}
	offered, err := strconv.ParseUint(args[0], 10, 32)
	if err != nil {
		return fmt.Errorf("%q isn't a number of posts", args[0])
	}

	scoresNow := make([]float64, len(valley.Populations))
	now, err := reach.Assess(valley, scoresNow)
	if err != nil {
		return err
	}

	scoresAfter := make([]float64, len(valley.Populations))
	plan, err := reach.PlacePosts(valley, uint32(offered), scoresAfter)
	if err != nil {
		return err
	}

	fmt.Fprintf(out, "Posts: %d placed, %d unplaced\n", len(plan.Posts), plan.Unplaced)
	for i, name := range clinicNames {
		fmt.Fprintf(out, "  %-14s +%d, with room for %d\n", name, plan.Added[i], valley.Clinics[i].Room)
	}

	fmt.Fprintf(out, "Workers per 100,000 people, against a target of %d\n", valley.Target)
	for i, name := range settlementNames {
		if !slices.Contains(now.Unreached, i) {
			fmt.Fprintf(out, "  %-14s %3.0f -> %3.0f\n", name, scoresNow[i], scoresAfter[i])
		}
	}
	fmt.Fprintf(out, "  %-14s %3.0f -> %3.0f\n", "Mean of these", now.MeanScore, plan.After.MeanScore)

	fmt.Fprintf(out, "No clinic within %d minutes\n", valley.MaxMinutes)
	for _, i := range now.Unreached {
		fmt.Fprintf(out, "  %-14s %d people\n", settlementNames[i], valley.Populations[i])
	}
	return nil
}
