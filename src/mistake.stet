// What can be wrong with a family's rules, or with a name that's looked up in them, and its
// wording.

pub type Mistake =
  | unknown_zone(Text)
  | unknown_activity(Text)
  | unknown_child(Text)
  | past_bedtime_not_by_parent(Text)
  | not_a_call(activity: Text)
  | listed_twice(Text)
  | lists_family_calls(name: Text)
  | two_allowances(child: Text, activity: Text)
  | bedtime_misses_day_start(child: Text)
  | free_hours_backward(child: Text)
  | off_hours_backward(child: Text, name: Text)
  | pause_backward(child: Text, activity: Text)
  | pause_not_by_parent(Text)
  | exception_not_inside(exception: Text, activity: Text)

pub fn Mistake.message(self) -> Text {
  match self {
    :unknown_zone(name) => "\"{name}\" isn't a time zone, such as Europe/London"
    :unknown_activity(name) => "no activity called \"{name}\" has been listed"
    :unknown_child(name) => "\"{name}\" isn't one of the children"
    :past_bedtime_not_by_parent(name) => "\"{name}\" isn't a parent, so can't override bedtime"
    :not_a_call(activity) => "only a call can be with someone, and \"{activity}\" isn't one"
    :listed_twice(name) => "\"{name}\" is listed twice"
    :lists_family_calls(name) => "\"{name}\" is built in, as any call that's with one of the family"
    :two_allowances(child, activity) => "{child} has two allowances for \"{activity}\""
    :bedtime_misses_day_start(child) =>
      "{child}'s bedtime must run from one day into the next (see day_starts)"
    :free_hours_backward(child) =>
      "{child}'s free hours must end after they begin, within one day (see day_starts)"
    :off_hours_backward(child, name) => "{child}'s off hours for \"{name}\" must end after they begin, within one day (see day_starts)"
    :pause_backward(child, activity) => "{child}'s pause of \"{activity}\" must end after it begins"
    :pause_not_by_parent(name) => "\"{name}\" isn't a parent, so can't pause anything"
    :exception_not_inside(exception, activity) =>
      "\"{exception}\" isn't inside \"{activity}\", so can't be an exception to it"
  }
}
