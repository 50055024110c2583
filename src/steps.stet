// The steps that take a value from the type that it was stored as to the type that it's read as.

import ./casts { cast, is_widening }
import ./values { FieldType, Value }

// One of the user's functions, with their word on whether it can lose precision. It returns none
// for a value that it can't convert. A null stays null if the type that it goes to is optional, so
// the function is given one only when it has to replace it.
pub type Mapping = exact(fn(Value) -> Value?) | lossy(fn(Value) -> Value?)

// With no `backward`, a row that was written after the conversion can't be read under a layout that
// has the field as it was before.
pub data Conversion { forward: Mapping, backward: Mapping? }

// A function may hold a large table, so all of a history's layouts and plans share one copy of it.
internal data SharedConversion { forward: Frozen<Mapping>, backward: Frozen<Mapping>? }

internal fn Conversion.shared(self) -> SharedConversion {
  claim identical(result.forward.value, @forward)
  claim identical(result.backward?.value, @backward)

  SharedConversion {
    forward: Frozen.of(@forward),
    backward: @backward.map(mapping => Frozen.of(mapping)),
  }
}

pub type Method = cast | conversion(name: Text, mapping: Frozen<Mapping>)

pub data Step { from: FieldType, to: FieldType, method: Method = :cast }

fn Mapping.call(self, value: Value) -> Value? {
  match self {
    :exact(convert) | :lossy(convert) => convert(value)
  }
}

pub fn Step.is_exact(self) -> Bool {
  match @method {
    :cast => is_widening(@from, @to)
    :conversion(_, mapping) => mapping is :exact(_)
  }
}

// Returns none if the value has no counterpart in the new type.
internal fn Step.apply(self, value: Value) -> Value? {
  claim if result is some(made) { @to.holds(made) }
  claim identical(result, @outcome(value))

  match @method {
    :cast => cast(value, @to)
    :conversion(_, mapping) => {
      if @keeps_null(value) { return value }
      made = try mapping.call(value)
      if @to.holds(made) { made } else { none }
    }
  }
}

internal fn Step.keeps_null(self, value: Value) -> Bool { value is :null and @to is :optional(_) }

// Goes from one type to another through each of the conversions. There's one cast in each gap,
// however many changes of type were recorded there, since those in between could only lose more.
internal fn route_through(conversions: [Step], from: FieldType, to: FieldType) -> List<Step> {
  claim leads(result, from, to)
  claim if conversions.is_empty() { is_direct(result, from, to) }
  claim is_exact(result) == is_exact_through(conversions, from, to)
  claim every value: Value {
    if from.holds(value) {
      identical(along(result, value), arrival(conversions, value, to))
    }
  }

  var route = List<Step>(), reached = from
  for done, step in conversions {
    invariant reached == (conversions.get(done - 1)?.to else from)
    invariant is_exact(route) == is_exact_through(conversions[..done], from, reached)
    invariant every value: Value {
      if from.holds(value) {
        identical(along(route, value), through(conversions[..done], value))
          and if along(route, value) is some(made) { reached.holds(made) }
      }
    }

    if reached != step.from { route.push(Step { from: reached, to: step.from }) }
    route.push(step)
    reached = step.to
  }

  if reached != to { route.push(Step { from: reached, to }) }
  route
}

// What steps and routes mean, for the claims.

internal spec fn Step.outcome(self, value: Value) -> Value? {
  :conversion(_, mapping) = @method else return cast(value, @to)
  if value is :null and @to is :optional(_) { return value }
  made = try mapping.call(value)
  if @to.holds(made) { made } else { none }
}

// What these steps make of a value.
internal spec fn along(route: [Step], value: Value) -> Value? {
  claim if result is not none {
    every count in 0..route.size { along(route[..count], value) is not none }
  }

  last = route.last() else return value
  last.outcome(try along(route[..route.size - 1], value))
}

// The same, with a cast before each step to the type that it takes.
internal spec fn through(conversions: [Step], value: Value) -> Value? {
  last = conversions.last() else return value
  last.outcome(try cast(try through(conversions[..conversions.size - 1], value), last.from))
}

// The same again, with a cast at the end.
internal spec fn arrival(conversions: [Step], value: Value, to: FieldType) -> Value? {
  cast(try through(conversions, value), to)
}

internal spec fn is_exact(route: [Step]) -> Bool {
  every step in route { step.is_exact() }
}

internal spec fn is_exact_through(conversions: [Step], from: FieldType, to: FieldType) -> Bool {
  is_widening(conversions.last()?.to else from, to) and every at, step in conversions {
    step.is_exact() and is_widening(conversions.get(at - 1)?.to else from, step.from)
  }
}

internal spec fn leads(route: [Step], from: FieldType, to: FieldType) -> Bool {
  if route.last() is some(step) { step.to == to } else { from == to }
}

internal spec fn is_direct(route: [Step], from: FieldType, to: FieldType) -> Bool {
  if from == to {
    route.is_empty()
  } else {
    route is [step] and step.from == from and step.to == to and step.method is :cast
  }
}
