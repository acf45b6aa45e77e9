// A disk's error may pass, and shouldn't cost a usable loop. So what has been stored counts as
// unreadable only once it has had a second look.
pub inline fn with_second_look<R, E>(look: fn() -> R fails E) -> R {
  look() catch _ { look() }
}
