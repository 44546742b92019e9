import ./point { Point }
import ./samples { sketch }

fn names(survey: Survey, layer: Size) -> Text {
  Forest(survey).chain(layer).views.map(view => copy survey.layers[view].name).join("")
}

test "follows registrations forward and backward" {
  forest = Forest(sketch("abc", ["ab scale 3", "cb shift 1 0"]))
  expect forest.chain(2) == Chain { views: [2, 1, 0], registrations: [1, 0] }
  expect "{forest.to_root(2).apply(Point.whole(1, 1))}" == "2/3,1/3"
  expect forest.chain(0) == Chain { views: [0], registrations: [] }
}

test "goes the long way round an uncalibrated view" {
  expect names(sketch("aBcde", ["ab", "be", "ac", "cd", "de"]), 4) == "edca"
}

test "takes the chain with the fewest uncalibrated views, and not the shortest" {
  expect names(sketch("aBCDefg", ["ab", "bc", "cg", "ad", "de", "ef", "fg"]), 6) == "gfeDa"
}

test "layers with no chain to the reference make a tree of their own" {
  expect names(sketch("abc", ["bc"]), 2) == "cb"
}

test "finds the path between two layers" {
  forest = Forest(sketch("abcde", ["ab", "bc", "bd", "de"]))
  expect forest.path(2, 4) == Chain { views: [2, 1, 3, 4], registrations: [1, 2, 3] }
  expect forest.path(4, 0) == Chain { views: [4, 3, 1, 0], registrations: [3, 2, 0] }
}
