# A shopping app, with 14,400 setups before the rules.
factor device: Pixel 8, Galaxy A14, Redmi 12, OnePlus 11, iPhone 13, iPhone 15
factor language: English, Hindi, Telugu, Urdu, Tamil
factor payment: UPI, Card, Net banking, Cash, Apple Pay
factor network: Wi-Fi, 4G, 2G, Offline
factor account: Guest, New, Member
factor text size: Small, Normal, Large, Huge
factor theme: Light, Dark

forbid: payment=Apple Pay, device!=iPhone 13|iPhone 15
forbid: network=Offline, payment!=Cash
forbid: account=Guest, payment=Cash

unavailable: device=OnePlus 11

feature checkout: payment
feature Indic fonts: language=Hindi|Telugu|Urdu|Tamil, text size
