// What a director keeps, and how a crane's part of that is changed.

part of twinyard

pub type Director {
  yard: Yard,
  track: Track,
  sea: Activity = :idle,
  land: Activity = :idle,
  // The ticket of the oldest work, from when a cancellation passes it to the other crane until the
  // next lift is ordered. Newer work waits meanwhile. Otherwise requests and cancellations could
  // pass the oldest back and forth forever, always to a crane that's busy or blocked.
  reassigned: Int? = none,
}
  claim @track.layout == @yard.layout
  // **Top container, height limit, loading order.** Whatever is reported while a lift is under way,
  // it stays legal.
  claim is_sound(@yard, @sea, @track.sea) and is_sound(@yard, @land, @track.land)

fn Director.activity(self, crane: Side) -> Activity {
  claim result == if crane is :sea { @sea } else { @land }

  match crane {
    :sea => @sea
    :land => @land
  }
}

fn Director.assign(edit self, crane: Side, activity: Activity, range: Range) {
  proved require @track.is_free(crane, range) and is_sound(@yard, activity, range)

  @track.grant(crane, range)
  match crane {
    :sea => @sea = activity
    :land => @land = activity
  }
}

// Moves a crane on from its order. If that was a lift, the yard now counts it as made. It's inline
// because `carrying` is reported so often.
inline fn Director.advance(edit self, crane: Side, activity: Activity, range: Range) {
  proved require activity is :idle | :carrying(_)
  proved require @track.is_free(crane, range) and is_sound(@yard, activity, range)

  was = @activity(crane)
  @assign(crane, activity, range)
  if was is :ordered(:lift(lift), _) { @yard.finish(lift) }
}
