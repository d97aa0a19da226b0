// Asks when a subscription was canceled with the vendor.
