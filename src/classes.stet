// What a class is given. class_set.stet chooses it.
import ./puzzle { Puzzle, Recipe }

// One student's puzzle, with the number on its sheet and the recipe that makes it.
pub data Assignment { number: Int, recipe: Recipe, made: Puzzle }
