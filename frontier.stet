// A parallel breadth-first search that switches between pushing outward and looking backward. It
// gives the same distances and parents on any number of threads.

pub module

import ./engine/graph
import ./engine/node

pub type NodeCount = node.NodeCount

pub type Node = node.Node
pub type Link = node.Link
pub type Graph = graph.Graph
pub type GraphError = graph.GraphError
