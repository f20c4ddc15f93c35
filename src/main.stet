// The commands come once there are itineraries to compare with the book.
fn main() {}
