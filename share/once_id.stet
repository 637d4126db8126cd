// Writing a question and confirming a draft mustn't act twice, so after lost replies the same call
// has to count as a second try. But a new dialog or a new draft can make the very same call, and
// that has to be saved. So each picks a OnceId and sends it along, which makes its calls differ
// from any other's. The server never reads it.
pub type OnceId = Int

// There are so many of these that two won't be the same.
pub fn new_once_id() -> OnceId { Random.below(1 << 50) }
