// The part of an entry's form that says when a yearly holiday falls.
import editing { Draft }
import ../../share/dates { last_year }
import ../../share/details { Repeat }
import ../../share/yearly { Church, FixedDate, FromEaster, Month, Nth, NthWeekday, Weekday }
import ./layout { Field }

pub view YearlyFields(edit repeat: Draft<Repeat?>) {
  <div class="pattern-fields">
    <label class="roomy">
      "Pattern"
      <select value={edit @repeat.pattern} required>
        <option value="">"Choose one"</option>
        <option value="fixed">"A fixed date"</option>
        <option value="weekday">"A weekday of a month"</option>
        <option value="easter">"Counted from Easter"</option>
      </select>
    </label>
    <Field label="First year" inputmode="numeric" value={edit @repeat.first_year} required/>
    <Field
      label="Last year"
      inputmode="numeric"
      placeholder="{last_year}"
      value={edit @repeat.last_year}
    />
  </div>
  <div class="pattern-fields">
    if @repeat.pattern.fixed.is_on() { <FixedFields chosen={edit @repeat.pattern.fixed}/> }
    if @repeat.pattern.weekday.is_on() { <WeekdayFields chosen={edit @repeat.pattern.weekday}/> }
    if @repeat.pattern.easter.is_on() { <EasterFields chosen={edit @repeat.pattern.easter}/> }
  </div>
}

view FixedFields(edit chosen: Draft<FixedDate>) {
  <Field label="Day" inputmode="numeric" value={edit @chosen.day} required/>
  <MonthField month={edit @chosen.month}/>
  <label class="roomy">
    "If it falls on the weekend"
    <select value={edit @chosen.day_off}>
      <option value="no">"No day off"</option>
      <option value="next">"Next free day off"</option>
      <option value="nearest">"Nearest free day off"</option>
    </select>
  </label>
}

view WeekdayFields(edit chosen: Draft<NthWeekday>) {
  <label>
    "Which"
    <select value={edit @chosen.nth}>
      for nth in Nth.all { <option value={nth.name}>"The {nth.name}"</option> }
    </select>
  </label>
  <label>
    "Weekday"
    <select value={edit @chosen.weekday}>
      for weekday in Weekday.all { <option value={weekday.name}>{weekday.title}</option> }
    </select>
  </label>
  <MonthField month={edit @chosen.month}/>
}

view EasterFields(edit chosen: Draft<FromEaster>) {
  <Field label="Number of days" inputmode="numeric" value={edit @chosen.days} required/>
  <label>
    "Before or after"
    <select value={edit @chosen.side}>
      <option value="before">"Before"</option>
      <option value="after">"After"</option>
    </select>
  </label>
  <label>
    "Easter Sunday"
    <select value={edit @chosen.church}>
      for church in Church.all { <option value={church.name}>{church.title}</option> }
    </select>
  </label>
}

view MonthField(edit month: Draft<Month>) {
  <label>
    "Month"
    <select value={edit @month}>
      for choice in Month.all { <option value={choice.name}>{choice.title}</option> }
    </select>
  </label>
}
