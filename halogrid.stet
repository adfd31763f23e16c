// A grid divided into tiles, each padded with a halo: a read-only copy of the cells around it.

pub module

import ./edges

pub type Edge<T> = edges.Edge<T>
pub type Edges<T> = edges.Edges<T>
