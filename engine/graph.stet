// The shape of a graph whose nodes are numbered from 0.

import ./weight { Weight }

// `weights` is the edge's table, with a row for each state of `first`, one row after another.
pub data Edge { first: Size, second: Size, weights: List<Weight> }
