// What the ship pays so far, and what's still open.
import ../../src/charge { Charge, Part }
import ../../src/ship { Currency }
import ./words { money }

pub view ChargePanel(charge: Charge, currency: Currency) {
  <dl class="charge">
    <Figure label="Agreed charge" figure={charge.agreed} currency={currency} class="agreed"/>
    <Figure
      label="Hangs on disputes"
      figure={charge.disputed}
      currency={currency}
      class.contested={charge.disputed.minutes > 0}
    />
    <Figure label="Awaits an answer" figure={charge.waiting} currency={currency}/>
    <Figure label="Ship pays at most" figure={charge.at_most} currency={currency}/>
  </dl>
}

view Figure(label: Str, figure: Part, currency: Currency, ...div) {
  <div ...>
    <dt>{label}</dt>
    <dd class="amount">{money(figure.amount, currency)}</dd>
    <dd class="minutes">"{figure.minutes} min"</dd>
  </div>
}
