// Finds the gentlest ways to loosen a search that returned too little.

pub module

import ./condition

pub type Condition<R> = condition.Condition<R>
pub type Rung<R> = condition.Rung<R>
pub type Cost = condition.Cost
pub type CheaperRung = condition.CheaperRung
pub type NotLooser = condition.NotLooser
