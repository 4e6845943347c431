// Checks an eigensolver's answer against a reference, and then a shape against its mirror image.

import symmetry { Answer, compare }

fn main() {
  compare_eigenvectors()
  compare_shapes()
}

fn compare_eigenvectors() {
  reference = Answer([[1.0, 0.0, 0.0], [0.0, 1.0, 0.0], [0.0, 0.0, 1.0]], [2.0, 2.0, 5.0])
  computed = Answer([[0.0, 0.0, -1.0], [0.6, 0.8, 0.0], [-0.8, 0.6, 0.0]], [5.0, 2.0, 2.0])
  Console.print("Eigenvectors, with the eigenvalue 2 repeated")
  Console.print("  {compare(reference, computed, [:sign, :order])}")

  found = compare(reference, computed, [:sign, :order, :basis])
  Console.print("  {found}")
  Console.print("  paired with {found.transformation.pairing.sources}")
  for change in found.transformation.basis_changes {
    Console.print("  vectors {change.members} mixed by {rounded(change.weights)}")
  }
}

fn compare_shapes() {
  triangle = Answer([[2.0, 0.0], [0.0, 1.0], [-1.0, -2.0]])
  image = Answer([[10.0, 0.0], [-20.0, -10.0], [0.0, 20.0]])
  Console.print("A triangle, and a larger mirror image with its corners in another order")
  Console.print("  {compare(triangle, image, [:rotation, :scale, :order])}")

  found = compare(triangle, image, [:rotation, :scale, :order, :reflection])
  steps = found.transformation
  Console.print("  {found}")
  Console.print(
    "  scaled by {steps.scale.round_to(6)}, and turned by {rounded(steps.turn.matrix(2))}"
  )
  Console.print("  which gives {rounded(steps.apply(image.vectors))}")
}

// Adding zero turns -0 into 0.
fn rounded(rows: [List<F64>]) -> List<List<F64>> {
  rows.map(row => row.map(x => x.round_to(6) + 0.0))
}
