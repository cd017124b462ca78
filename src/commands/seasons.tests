// Pairs of scans for the tests of `compare`, and the text that it's expected to print.

// Two seasons with a stray, repeats, and a square that only one of them covers.
pub const old_season = """
  0 0 100\n3 3 101\n9 9 102\n5 5 9000\n-1 0 50\n-10 9 52\n-5 5 51\n2 10 70\n2 10 70\n2 10 70
  4 12 90\n5 13 95\n10 -1 30\n12 2 40\n13 2 40\n20 0 5\n21 0 6\n
  """

pub const new_season = """
  1 1 95\n2 8 96\n8 2 97\n-3 1 51\n-7 2 51\n1 11 73\n9 19 74\n19 -10 10\n11 -2 12\n15 5 38
  15 5 38\n-11 -11 0\n
  """

// Two seasons with points on both sides of each rectangle's edges.
pub const spring = """
  0 0 100\n4 4 102\n9 9 101\n10 0 80\n19 9 82\n0 10 60\n5 19 61\n12 12 40\n20 0 30\n29 5 31\n3 20 20
  -1 0 50\n-10 5 52\n-5 -5 70\n-11 -1 10\n35 35 7\n
  """

pub const autumn = """
  1 1 96\n8 8 97\n11 1 83\n18 2 84\n2 12 59\n20 9 10\n21 0 11\n9 20 25\n-2 3 44\n-9 9 45\n-10 -10 72
  5 -1 33\n-20 -10 0\n
  """

// Two seasons with points in the squares that the rectangles cut.
pub const june = """
  6 6 90\n12 12 80\n18 15 82\n25 11 70\n14 27 60\n22 22 50\n32 32 40\n-3 -3 30\n-12 -4 20\n2 -2 10\n
  """

pub const october = """
  7 7 85\n13 13 76\n26 12 73\n15 28 60\n33 33 31\n-4 -9 24\n-13 -5 11\n3 -1 1\n21 29 41\n
  """

const summary_names = [
  "compared", "only-old", "only-new", "lowered", "raised", "volume-lost", "volume-gained",
]

pub fn summary_of<T: Shown>(numbers: [T]) -> Text {
  List.filled_by(7, i => "{summary_names[i]} {numbers[i]}\n").join("")
}

pub fn cut_warning(compared: Str) -> Text {
  "octscan: warning: --within cuts through squares, so only {compared} was compared\n"
}

pub const no_square_warning =
  "octscan: warning: --within holds no whole square, so nothing was compared\n"
