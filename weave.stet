// Reads several lists as one, through a repeating pattern or a ratio.
//
// Positions are translated to items and back by arithmetic, without generating the ones before.

pub module

import ./core/layout
import ./core/pattern
import ./core/problem
import ./core/source

pub type Extent = layout.Extent
pub type Layout = layout.Layout
pub type Origin = layout.Origin
pub type Pattern = pattern.Pattern
pub type Problem = problem.Problem
pub type WhenExhausted = source.WhenExhausted
