// A file system that's divided into self-contained chunks, so that recovery from a crash only has
// to check the chunks that were being changed.

pub module

import ./src/problem

pub type Problem = problem.Problem
