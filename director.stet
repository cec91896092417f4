// What a director keeps, and how a crane's part of that is changed.

part of twinyard

pub type Director {
  yard: Yard,
  track: Track,
  sea: Activity = :idle,
  land: Activity = :idle,
  // The ticket of the oldest work, from when a cancellation passes it to the other crane until the
  // next lift is ordered. Newer work waits meanwhile. Otherwise requests and cancellations could
  // pass the oldest back and forth forever, always to a crane that's busy or blocked.
  reassigned: Int? = none,
}
  claim @track.layout == @yard.layout
  // **Top container, height limit, loading order.** Whatever is reported while a lift is under way,
  // it stays legal.
  claim is_sound(@yard, @sea, @track.sea) and is_sound(@yard, @land, @track.land)

fn Director.activity(self, crane: Side) -> Activity {
  claim result == if crane is :sea { @sea } else { @land }

  match crane {
    :sea => @sea
    :land => @land
  }
}

// Returns where a crane's order ends, or where it stands if it has none.
fn Director.goal(self, crane: Side) -> Int {
  claim result == goal_of(self, crane)

  match @activity(crane) {
    :idle => @granted(crane).low
    :ordered(:lift(lift), _) => @position(lift.to)
    :ordered(:give_way(goal), _) | :ordered(:approach(goal), _) | :carrying(goal) => goal
  }
}

fn Director.assign(edit self, crane: Side, activity: Activity, range: Range) {
  proved require @track.is_free(crane, range) and is_sound(@yard, activity, range)

  @track.grant(crane, range)
  match crane {
    :sea => @sea = activity
    :land => @land = activity
  }
}

// Moves a crane on from its order. If that was a lift, the yard now counts it as made.
fn Director.advance(edit self, crane: Side, activity: Activity, range: Range) {
  proved require activity is :idle | :carrying(_)
  proved require @track.is_free(crane, range) and is_sound(@yard, activity, range)

  was = @activity(crane)
  @assign(crane, activity, range)
  if was is :ordered(:lift(lift), _) { @yard.finish(lift) }
}
