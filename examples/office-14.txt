lan = fitted
tpm = v2
memory_gb = 16
oem_menus = locked

language = english
logo = on
boot_mode = uefi
fast_boot = off
boot_delay = 2
usb_boot = on
pxe_boot = ipv4
pxe_retries = 3
http_boot = off
admin_password = set
secure_boot = on
tpm_state = on
network_stack = on
charge_start = 75
charge_stop = 80
video_memory = 256
debug_port = off
