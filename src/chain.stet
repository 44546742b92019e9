// Chains of registrations, and the words that claims use for them.
import ./point { Place }
import ./survey { Survey }

// `registrations[i]` leads from `views[i]` to `views[i + 1]`, forward or backward.
pub data Chain { views: List<Size>, registrations: List<Size> }

pub fn Chain.at(layer: Size) -> Chain { Chain { views: [layer], registrations: [] } }

pub fn Chain.end(self) -> Size { @views[@views.size - 1] }

pub fn Chain.extend(edit self, registration: Size, next: Size) {
  @views.push(next)
  @registrations.push(registration)
}

// Goes on backward along another chain that has the same end.
pub fn Chain.then_back_along(self, other: Chain) -> Chain {
  claim every survey: Survey {
    if @is_in(survey) and other.is_in(survey) and @end() == other.end() {
      result.leads(survey, @views[0], other.views[0])
    }
  }

  Chain {
    views: @views + other.views[..other.views.size - 1].reversed(),
    registrations: @registrations + other.registrations.reversed(),
  }
}

// Whether each step of the chain is one of the survey's registrations.
pub spec fn Chain.is_in(self, survey: Survey) -> Bool {
  @views.size == @registrations.size + 1 and every i in 0..@registrations.size {
    joins(survey, @registrations[i], @views[i], @views[i + 1])
  }
}

pub spec fn joins(survey: Survey, at: Int, a: Int, b: Int) -> Bool {
  registration = survey.registrations.get(at) else return false
  (registration.from == a and registration.to == b)
    or (registration.from == b and registration.to == a)
}

// Where the chain's registrations take a place, one at a time.
pub spec fn Chain.landing(self, survey: Survey, place: Place) -> Place {
  @carried(survey, place, @registrations.size)
}

// The same, for just its first `count` registrations.
pub spec fn Chain.carried(self, survey: Survey, place: Place, count: Int) -> Place {
  if count <= 0 or count > @registrations.size or count > @views.size { return place }
  registration = survey.registrations.get(@registrations[count - 1]) else return place
  registration.carry(@views[count - 1], @carried(survey, place, count - 1))
}

pub spec fn Chain.leads(self, survey: Survey, from: Int, to: Int) -> Bool {
  @is_in(survey) and @views[0] == from and @views[@registrations.size] == to
}

pub spec fn is_calibrated(survey: Survey, view: Int) -> Bool {
  survey.layers.get(view) is some(layer) and layer.is_calibrated
}

pub spec fn uncalibrated_count(survey: Survey, views: [Size]) -> Int {
  views.count(view => not is_calibrated(survey, view))
}

// Whether the two chains take every place to the same one.
pub spec fn Chain.agrees_with(self, survey: Survey, other: Chain) -> Bool {
  every place: Place { @landing(survey, place).is_at(other.landing(survey, place)) }
}

pub spec fn Chain.visits_no_view_twice(self) -> Bool {
  every j in 0..@views.size {
    every i in 0..j { @views[i] != @views[j] }
  }
}

pub spec fn Chain.is_all_calibrated(self, survey: Survey) -> Bool {
  every view in @views { is_calibrated(survey, view) }
}
