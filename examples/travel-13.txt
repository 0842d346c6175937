lan = fitted
tpm = v2
memory_gb = 8
oem_menus = locked

language = english
logo = on
boot_mode = uefi
fast_boot = on
boot_delay = 2
usb_boot = on
pxe_boot = ipv4
pxe_retries = 3
http_boot = off
admin_password = unset
secure_boot = on
tpm_state = on
network_stack = off
charge_start = 75
charge_stop = 80
video_memory = 256
debug_port = off
