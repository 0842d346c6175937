// The keys that lead from the examples' first screen to the places where many tests start.
import ./screen { down }

// These stay on office-14. They open a menu, three options' explanations and a fact's page.
pub const to_startup = "{down}\r"
pub const to_usb_boot = "{to_startup}{down.repeat(3)}\r"
pub const to_pxe_boot = "{to_startup}{down.repeat(4)}\r\r"
pub const to_http_boot = "{to_startup}{down.repeat(4)}\r{down}{down}\r"
pub const to_tpm = "/tpm{down}\r"

// These switch to travel-13. The first selects USB Boot's fix that sets boot_delay to 3.
pub const to_delay_fix = "\t/usb\r{down.repeat(3)}"
pub const to_boot_mode_steps = "\t/boot mode\rs"
