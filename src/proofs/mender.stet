part of mender

// Each of a tied row's lines was judged with more than a window in view.
pub proof fn resumes_with_more(mender: Mender, rest: [u8], input: [u8]) {
  require mender.can_resume(rest) and rest.is_prefix_of(input)
  claim mender.can_resume(input)

  if mender.stage is :tie(tie) {
    validity_is_local(mender.layout, rest, input[rest.size..])
    prove every at in 1..tie.next_row.size {
      own_row.is_own_row(mender.layout, input[at..])
        == own_row.is_own_row(mender.layout, rest[at..])
    } by {
      validity_is_local(mender.layout, rest[at..], input[rest.size..])
    }
  }
}
