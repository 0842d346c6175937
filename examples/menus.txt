# The setup menus of a made-up family of laptops.

fact lan "Wired network port": absent, fitted
fact tpm "Security chip": absent, v1, v2
fact memory_gb "Memory in GB": 1..256
variable oem_menus "Manufacturer's menus": locked, unlocked

menu "Main"
  option language "Language": english, french, japanese
  option logo "Show Logo": off, on
    gray if fast_boot == on

menu "Startup"
  option boot_mode "Boot Mode": uefi, legacy
    help "Legacy mode starts systems that predate UEFI."
    gray if secure_boot == on
  option fast_boot "Fast Boot": off, on
    hide if boot_mode == legacy
  option boot_delay "Boot Menu Delay": 0..30
    help "Seconds to wait for a key."
  option usb_boot "USB Boot": off, on
    help "Allows starting from a USB drive."
    hide if fast_boot == on and (boot_delay < 3 or admin_password == set)
  menu "Network Boot"
    hide if lan == absent or network_stack == off
    option pxe_boot "PXE Boot": off, ipv4, ipv6
    option pxe_retries "PXE Retries": 0..9
      gray if pxe_boot == off
    option http_boot "HTTP Boot": off, on
      hide if boot_mode != uefi

menu "Security"
  option admin_password "Administrator Password": unset, set
  option secure_boot "Secure Boot": off, on
    hide if boot_mode == legacy
    gray if admin_password == unset
  action "Restore Factory Keys"
    hide if not secure_boot == on
  menu "Security Chip"
    hide if tpm == absent
    option tpm_state "Chip State": off, on
    action "Clear Security Chip"
      gray if tpm_state == off

menu "Advanced"
  option network_stack "Network Stack": off, on
  option charge_start "Start Charging Below": 0..100
  option charge_stop "Stop Charging At": 0..100
  action "Calibrate Battery"
    gray if charge_start >= charge_stop
  menu "Memory Tuning"
    hide if oem_menus == locked
    option video_memory "Video Memory in MB": 64, 256, 1024
      hide if memory_gb < 8
  option debug_port "Debug Port": off, on
    hide if true
