# An early board. Its export lacks tpm, fast_boot and network_stack.
lan = absent
memory_gb = 4
oem_menus = unlocked

language = english
logo = on
boot_mode = uefi
boot_delay = 2
usb_boot = on
pxe_boot = ipv4
pxe_retries = 3
http_boot = off
admin_password = set
secure_boot = off
tpm_state = on
charge_start = 75
charge_stop = 80
video_memory = 256
debug_port = off
