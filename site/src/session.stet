// The page's state, and everything that changes it.
import ./practice/round { Round }
import ./shelves/deal { deal }

pub var current = Round(:arrange, none, deal(:arrange, none, Random.below(1 << 48)))

pub fn move_book(from: Int, to: Int) { @current.move_book(from, to) }
