// Solves games of drawing fences and claiming the fields that they close, such as Dots and Boxes,
// on any map. Make a FieldMap, start or resume a Game on it, and ask a Solver for Advice. To get a
// move in every position, ask it for a Suggestion instead.

pub module

import ./rules/field_map
import ./rules/game
import ./rules/grid
import ./rules/layout
import ./solver/budget
import ./solver/guess
import ./solver/reduce
import ./solver/solver
import ./solver/suggestion

pub type Fence = field_map.Fence
pub type FieldMap = field_map.FieldMap
pub type MapError = field_map.MapError
pub type Grid = grid.Grid
pub type GridLength = grid.GridLength

pub type Game = game.Game
pub type Player = game.Player
pub type Scores = game.Scores
pub type MoveError = game.MoveError
pub type WrongScores = game.WrongScores

// Only claims can use this.
pub type Layout = layout.Layout

pub type Solver = solver.Solver
pub type Advice = solver.Advice
pub type Sacrifice = solver.Sacrifice
pub type TooTangled = reduce.TooTangled
pub type GaveUp = budget.GaveUp

pub type Guess = guess.Guess
pub type Pick = guess.Pick
pub type Suggestion = suggestion.Suggestion
pub type Unsolved = suggestion.Unsolved
