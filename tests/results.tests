// Short ways to write down what a draw moved, and what it left in a target.

import multisample { Transfer }

pub fn moved(read: Int, written: Int) -> Transfer { Transfer { read, written } }
