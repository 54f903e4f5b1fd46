// Whether the processor has AVX-512. That only chooses between ways to get the same answer, and
// tests try both.
pub type Vectors = narrow | wide

pub fn Vectors.detect() -> Vectors {
  if Chip.vector_width() is :bytes64 { :wide } else { :narrow }
}
