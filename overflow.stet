// The one way that the package can panic on calls that keep to their types and `require` lines.

// A sum has outgrown 64 bits. That takes billions of the largest edges in one direction.
pub fn too_loud() -> never { panic("the sum of the edges is too large for 64 bits") }
