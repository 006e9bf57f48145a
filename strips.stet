// Stacks rows with uneven outlines as closely as their shapes allow.
//
// All positions are whole numbers, in a unit that the caller chooses. As in SVG, x grows to the
// right and y grows downward.

pub module

import ./outline/edges { Edge, Line, Source, level_edge }
import ./outline/skyline

part shapes, outlines
