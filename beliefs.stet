// Estimates each node's likely state from local evidence and pairwise tendencies, by belief
// propagation.

pub module

import ./model
import ./problem

pub type Ends = problem.Ends

pub type NodeState = problem.NodeState

pub type Model = model.Model
pub type Problem = problem.Problem
