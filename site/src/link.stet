// A plan as it's written after the "#" of a link, for people to read and alter.
import url { Param }
import ./calendar
import ./field { Field, Input }
import ./units { Units }

pub data Plan { entered: Field, shown_in: Units }

// Links that have been sent rely on these names, so they're kept apart from the code's own.
table name_of(input: Input) -> Str {
  :storage      => "storage"
  :fullness     => "moisture"
  :checked_on   => "checked"
  :root_depth   => "roots"
  :daily_use    => "use"
  :allowance    => "usable"
  :cutting      => "cutting"
  :dry_days     => "dry"
  :rate         => "rate"
  :efficiency   => "reaches"
  :set_hours    => "hours"
  :move_minutes => "move"
  :strips       => "strips"
}

pub fn Plan.text(self) -> Text { url.build_query(@params()) }

fn Plan.params(self) -> List<Param> {
  [Param { name: "units", value: if @shown_in == :us { "in" } else { "mm" } }]
    + Input.all.map(input => Param { name: name_of(input), value: @figure(input) })
    + [Param { name: "sundays", value: if @entered.sundays_off { "off" } else { "work" } }]
}

fn Plan.figure(self, input: Input) -> Text {
  amount = @entered.get(input)
  if not input.is_date() { return @shown_in.scale(input).number(amount) }
  if amount == field.no_date { "none" } else { calendar.to_date(amount).text() }
}
