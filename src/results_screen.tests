test rank {
  500, 5 => "Human cash register"
  480, 4 => "Human cash register"
  480, 3 => "Coupon legend"
  479, 5 => "Coupon legend"
  440, 2 => "Coupon legend"
  500, 1 => "Bargain hunter"
  439, 5 => "Bargain hunter"
  400, 0 => "Bargain hunter"
  399, 4 => "Careful shopper"
  300, 0 => "Careful shopper"
  299, 3 => "Impulse buyer"
  150, 0 => "Impulse buyer"
  149, 1 => "The manager's favorite customer"
}
