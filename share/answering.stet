// A winner who hasn't answered by then keeps their seat.
pub const hours_to_answer = 168
