// `List.filled` may leave zeros unmapped until they're first used, which would stall that call.
pub fn touched_list<T: Plain>(size: Size, value: T) -> List<T> {
  claim result.size == size and every item in result { identical(item, value) }

  List.filled_by(size, _ => value)
}
