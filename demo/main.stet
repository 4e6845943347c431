// Checks an eigensolver's answer against a reference, a shape against its mirror image, and
// complex eigenvectors against their conjugates.

import symmetry { Answer, Complex, compare }

fn main() {
  compare_eigenvectors()
  compare_shapes()
  compare_complex_modes()
}

fn compare_eigenvectors() {
  reference = Answer([[1.0, 0.0, 0.0], [0.0, 1.0, 0.0], [0.0, 0.0, 1.0]], [2.0, 2.0, 5.0])
  computed = Answer([[0.0, 0.0, -1.0], [0.6, 0.8, 0.0], [-0.8, 0.6, 0.0]], [5.0, 2.0, 2.0])
  Console.print("Eigenvectors, with the eigenvalue 2 repeated")
  Console.print("  {compare(reference, computed, [:sign, :order])}")

  found = compare(reference, computed, [:sign, :order, :basis])
  Console.print("  {found}")
  Console.print("  paired with {found.transformation.pairing.sources}")
  for change in found.transformation.basis_changes {
    Console.print("  vectors {change.members} mixed by {rounded(change.weights)}")
  }
}

fn compare_shapes() {
  triangle = Answer([[2.0, 0.0], [0.0, 1.0], [-1.0, -2.0]])
  image = Answer([[10.0, 0.0], [-20.0, -10.0], [0.0, 20.0]])
  Console.print("A triangle, and a larger mirror image with its corners in another order")
  Console.print("  {compare(triangle, image, [:rotation, :scale, :order])}")

  found = compare(triangle, image, [:rotation, :scale, :order, :reflection])
  steps = found.transformation
  Console.print("  {found}")
  Console.print(
    "  scaled by {steps.scale.round_to(6)}, and turned by {rounded(steps.turn.matrix(2))}"
  )
  Console.print("  which gives {rounded(steps.apply(image.vectors))}")
}

fn compare_complex_modes() {
  (one, i) = (Complex(1.0, 0.0), Complex(0.0, 1.0))
  reference = Answer.complex([[one, i], [one, -i]], [1.0, -1.0])
  computed = Answer.complex([[i, one], [-one, -i]], [1.0, -1.0])
  Console.print("A Hermitian matrix's eigenvectors, and those of its transpose")
  Console.print("  {compare(reference, computed, [:phase])}")

  found = compare(reference, computed, [:phase, :conjugation])
  phases = found.transformation.adjustments.map(step => [step.phase().re, step.phase().im].list())
  Console.print("  {found}")
  Console.print(
    "  conjugated: {found.transformation.conjugates}, with the phases {rounded(phases)}"
  )
}

// Adding zero turns -0 into 0.
fn rounded(rows: [List<F64>]) -> List<List<F64>> {
  rows.map(row => row.map(x => x.round_to(6) + 0.0))
}
