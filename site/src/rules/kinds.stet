// The four invented succulents, and how they differ.
import json { Json }

// - capacity is how many units of carbon a leaf can store as acid.
// - plenty is the water reserve at which it turns to breathing by day, if it ever does.
// - hardiness is how much unused light it can bear in an hour.
// - goal is the sugar that it needs in a week to grow plump leaves.
pub table Kind | title: Str | capacity: Int | plenty: Int? | hardiness: Int | goal: Int {
  moonjar      | "Moonjar"  | 72            | none         | 5              | 49
  turncoat     | "Turncoat" | 48            | 750          | 4              | 38
  tippler      | "Tippler"  | 36            | 650          | 4              | 28
  thimble      | "Thimble"  | 24            | none         | 3              | 22
}

pub Kind is Json
