// Terms and lemmas for the claims in diaries.stet.
part of diaries

// One instructor's lessons, in order of time.
spec fn is_diary(diary: [Booking], who: Int) -> Bool {
  every j, booking in diary {
    Int(booking.instructor) == who and every i in 0..j { diary[i].span.start <= booking.span.start }
  }
}

proof fn diaries_join_in_order(diaries: [List<Booking>]) {
  require every who, diary in diaries { is_diary(diary, who) }

  spec all = diaries.flat_map(diary => diary)
  claim rules.are_in_order(all)
  claim every booking in all { Int(booking.instructor) < diaries.size }

  if diaries.size > 0 { diaries_join_in_order(diaries[..diaries.size - 1]) }
}
