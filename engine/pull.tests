import ./samples { as_weights }

fn edge_of(first: Size, second: Size, numbers: [F64]) -> Edge {
  Edge { first, second, weights: as_weights(numbers) }
}

fn pull_of_table(numbers: [F64]) -> F64 { pull_of(edge_of(0, 1, numbers)) }

test "a pull comes from a table's largest and smallest weights, whatever their size" {
  expect pull_of_table([4.0, 1.0, 1.0, 4.0]).is_near(0.6, 1e-15)
  expect pull_of_table([2.0, 3.0, 1.0, 4.0, 2.5, 2.0]).is_near(0.6, 1e-15)
  expect pull_of_table([1.6e308, 0.4e308]).is_near(0.6, 1e-15)
  expect pull_of_table([1.0.ldexp(-1074), 1.0.ldexp(-1072)]).is_near(0.6, 1e-15)
  expect pull_of_table([1e308, 1e-322]) == 1.0
  expect pull_of_table([7.0, 7.0]) == 0.0 and pull_of_table([7.0]) == 0.0
}

test "a table with a zero pulls 1" {
  expect pull_of_table([1.0, 0.0, 1.0, 1.0]) == 1.0 and pull_of_table([0.0, 0.0]) == 1.0
}

// Takes each edge's two nodes, and its pull in hundredths.
fn strong_pieces(node_count: Size, links: [(Size, Size, Int)]) -> List<Bool> {
  edges =
    links.map(((first, second, pull)) => edge_of(first, second, [F64(100 + pull), F64(100 - pull)]))
  survey = Survey.of(node_count, edges)
  pulls = Pulls.new(survey, edges)
  List.filled_by(survey.pieces.count, piece => pulls.is_strong(piece))
}

test "a piece is strong from 0.99 up, however the pulls at a node add up to that" {
  for a in 1..=97 {
    for b in 1..=98 - a {
      for total in [98, 99] {
        // Two triangles meet at node 0.
        links: List<(Size, Size, Int)> = [
          (0, 1, a),
          (0, 2, b),
          (3, 0, total - a - b),
          (0, 4, 0),
          (1, 2, 0),
          (3, 4, 0),
        ]
        expect strong_pieces(5, links) == [total == 99]
      }
    }
  }
}

test "just one of a node's smallest pulls is left out" {
  expect strong_pieces(3, [(0, 1, 98), (1, 2, 98), (2, 0, 98)]) == [false]
  expect strong_pieces(3, [(0, 1, 99), (1, 2, 0), (2, 0, 0)]) == [true]
  expect strong_pieces(4, [(0, 1, 50), (0, 2, 50), (0, 3, 50), (1, 2, 0), (2, 3, 0)]) == [true]
}

test "branches don't count, and an edge between two loops does" {
  triangle: List<(Size, Size, Int)> = [(0, 1, 50), (1, 2, 50), (2, 0, 50)]
  expect strong_pieces(5, triangle + [(0, 3, 100), (3, 4, 100)]) == [false]
  expect strong_pieces(6, triangle + [(0, 3, 50), (3, 4, 0), (4, 5, 0), (5, 3, 0)]) == [true]
}

test "each piece is judged by itself, and one without loops is never strong" {
  star: List<(Size, Size, Int)> = [(0, 1, 100), (0, 2, 100), (0, 3, 100)]
  expect strong_pieces(8, star + [(5, 6, 100), (6, 7, 0), (7, 5, 0)]) == [false, false, true]
}

type Hundredths = Int where 0 <= it <= 60
type WheelEdge = Int where 0 <= it < 10

test "pulls that were replaced are just as if they'd been there from the start" (
  changes: List<(WheelEdge, Hundredths)>,
) {
  var edges = List<Edge>()
  for node in 1..=5 {
    edges.extend([edge_of(0, node, [1.0]), edge_of(node, node % 5 + 1, [1.0])])
  }

  survey = Survey.of(6, edges)
  var pulls = Pulls.new(survey, edges)
  for (number, pull) in changes {
    edges[number] =
      edge_of(edges[number].first, edges[number].second, [F64(100 + pull), F64(100 - pull)])
    pulls.set(number, edges[number], 0)
    expect pulls == Pulls.new(survey, edges)
  }
}
