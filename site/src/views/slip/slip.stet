// The slip of paper beside the plate. It's the order, then the journey, and then the bill.
import ../../session
import ./bill { Bill }
import ./journey { Journey }
import ./order_slip { OrderSlip }

pub view Slip() {
  <aside class="slip" class.with-order={session.status.phase is :plating}>
    match session.status.phase {
      :plating => <OrderSlip/>
      :riding(tick) => <Journey tick={tick}/>
      :delivered(verdict) => <Bill verdict={verdict}/>
    }
  </aside>
}
