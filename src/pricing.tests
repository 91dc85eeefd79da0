test "each family pays for its solo hours and half of the shared ones" {
  expect price_of(Usage { host_only: 20, guest_only: 8, shared: 120 }, 20, 30) == Price {
    host: Share { solo_cost: 100, shared_cost: 450, total: 550 },
    guest: Share { solo_cost: 40, shared_cost: 450, total: 490 },
    nanny_pay: 1040,
  }
}

test "part of a cent goes to the nanny, and the guest pays an odd cent" {
  expect price_of(Usage { host_only: 1, guest_only: 0, shared: 1 }, 20.01, 30.01) == Price {
    host: Share { solo_cost: 5.01, shared_cost: 3.75, total: 8.76 },
    guest: Share { solo_cost: 0, shared_cost: 3.76, total: 3.76 },
    nanny_pay: 12.52,
  }
}

test "the highest rate can be paid all week" {
  expect price_of(Usage { host_only: 0, guest_only: 0, shared: 672 }, 1, 100_000).nanny_pay
    == 16_800_000
}
