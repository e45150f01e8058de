// The bodies that offer a set and edit one. They list the settings, and don't hold a
// `Flat<Settings>`, because that would change which mistake a 400 names when a body has several.
import json { Json }
import ./books { Condition, Discount, Price }
import ./shelf { CopyIds, OnLoss, Settings }

pub data NewSet is Json {
  edition_id: Int,
  copy_ids: CopyIds,
  price: Price,
  on_loss: OnLoss,
  spare_floor: Condition?,
  broken_discount: Discount?,
  takes_arrivals: Bool = false,
}

pub fn NewSet.settings(self) -> Settings {
  Settings {
    price: @price,
    on_loss: @on_loss,
    is_listed: true,
    spare_floor: @spare_floor,
    broken_discount: @broken_discount,
    takes_arrivals: @takes_arrivals,
  }
}

pub data SetEdit {
  copy_ids: CopyIds,
  price: Price,
  on_loss: OnLoss,
  is_listed: Bool,
  spare_floor: Condition? = none,
  broken_discount: Discount? = none,
  takes_arrivals: Bool = false,
}

pub SetEdit is Json { writes_null = true }

pub fn SetEdit.of(copy_ids: CopyIds, settings: Settings) -> SetEdit {
  Settings { price, on_loss, is_listed, spare_floor, broken_discount, takes_arrivals } = settings
  SetEdit { copy_ids, price, on_loss, is_listed, spare_floor, broken_discount, takes_arrivals }
}

pub fn SetEdit.settings(self) -> Settings {
  SetEdit { price, on_loss, is_listed, spare_floor, broken_discount, takes_arrivals, .. } = self
  Settings { price, on_loss, is_listed, spare_floor, broken_discount, takes_arrivals }
}
